// The two environments.

pub type Side = staging | production

pub fn Side.other(self) -> Side {
  if self is :staging { :production } else { :staging }
}

pub data Both<T> { staging: T, production: T }

pub fn Both.on(self, side: Side) -> read T {
  match side {
    :staging => @staging
    :production => @production
  }
}

pub fn both<T, E>(make: fn(Side) -> T fails E) -> Both<T> {
  Both { staging: make(:staging), production: make(:production) }
}
