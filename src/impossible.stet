// A panic that's proved never to happen: each caller has to show that it can't get here.
pub fn impossible(assumption: Str) -> never {
  proved require false

  panic("{assumption}")
}
