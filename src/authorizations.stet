// What the register allows one customer.
import server/store
import ./money { Limit }

pub data Authorization { limit: Limit }

pub Authorization is store.Row {
  version = 2

  // At first, an authorization was saved as just its amount.
  fn upgrade(take old: Limit) -> Authorization { Authorization { limit: old } }
}
