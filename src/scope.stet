// Which outputs a run checks. The others are left out, and are never switched.

pub type Scope = whole | only(outputs: Set<Size>)

pub fn Scope.has(self, output: Size) -> Bool {
  match self {
    :whole => true
    :only(outputs) => outputs.has(output)
  }
}
