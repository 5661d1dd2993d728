// The two boats of a race, and a value for each of them.
import json { Json }

pub type Color = red | blue
pub Color is Json

pub fn Color.other(self) -> Color {
  match self {
    :red => :blue
    :blue => :red
  }
}

pub data Pair<T> { red: T, blue: T }
pub Pair<T: Json> is Json { writes_null = true }

// Makes a pair from one function of the color, so that neither boat gets code of her own.
pub fn Pair.by<T>(value_for: fn(Color) -> T) -> Pair<T> {
  Pair { red: value_for(:red), blue: value_for(:blue) }
}

pub fn Pair.of<T>(self, color: Color) -> edit T {
  match color {
    :red => @red
    :blue => @blue
  }
}

// Returns the color whose value passes the test, or none if both do or neither does.
pub fn Pair.only<T>(self, test: fn(T) -> Bool) -> Color? {
  if test(@red) == test(@blue) { none } else if test(@red) { :red } else { :blue }
}

// The claims about rulings use these two as the code does, so they have claims of their own.
pub proof fn a_color_names_its_own_half(pair: Pair<Int>) {
  claim Color.red.other() is :blue and Color.blue.other() is :red
  claim pair.of(:red) == pair.red and pair.of(:blue) == pair.blue
}
