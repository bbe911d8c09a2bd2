// What the register says about something, or why it doesn't say. A real register has many holes,
// and one of them shouldn't stop the rest from being used.
pub type Fact<T> = known(T) | unknown(Doubt)

// A gap is what the register leaves open, such as a blank cell. Damage is what can't be read, or
// can't be joined.
pub type Doubt = gap(Text) | damage(Text)

pub fn Doubt.reason(self) -> Str {
  match self {
    :gap(reason) | :damage(reason) => reason
  }
}
