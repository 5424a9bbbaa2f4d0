
3937506660 15204 13 2 3404
