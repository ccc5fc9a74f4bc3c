// Who may see and do what. An export that takes `Staff` is only for accountants and admins.
part of state

// Everyone who is signed in may see every machine.
pub fn State.machine(self, id: Str) -> Machine {
  @machines.get(id) else fail calls.not_found("There's no such machine.")
}
