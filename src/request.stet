// What the operator asks a recall to do.
import shlex
import ./fault { Fault }

pub type Request = withdraw(Fault) | correct(folder: Text)

// A run with corrections finds no file bad.
pub fn Request.fault(self) -> Fault {
  match self {
    :withdraw(fault) => fault
    :correct(_) => Fault {}
  }
}

pub fn Request.folder(self) -> Text? {
  match self {
    :withdraw(_) => none
    :correct(folder) => folder
  }
}

// The words of a command line that asks for this.
pub fn Request.arguments(self) -> Text {
  match self {
    :withdraw(fault) => fault.arguments()
    :correct(folder) => shlex.join(["--corrected", folder])
  }
}
