// The grades that are sold.

pub table Grade | octane: Int {
  regular       | 87
  midgrade      | 89
  plus          | 91
  premium       | 93
}

// One value for each grade, at the grade's position.
pub type PerGrade<T> = [T; 4]
