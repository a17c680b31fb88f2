// The ways in which a call on a group can fail.

// A call that fails with one of these has changed nothing.
pub type BadArgument = wrong_size(WrongSize) | no_such_drive(Int)

pub data WrongSize { expected: Size, actual: Size }

pub BadArgument is Shown {
  fn text(self) -> Text {
    match self {
      :wrong_size(size) => "expected {size.expected} bytes, but was given {size.actual}"
      :no_such_drive(drive) => "the group has no drive {drive}"
    }
  }
}

pub fn check_size(bytes: [u8], expected: Size) fails BadArgument {
  if bytes.size != expected { fail :wrong_size(WrongSize { expected, actual: bytes.size }) }
}
