// Why a recall can't safely go ahead, in words for the operator.
pub data Refusal { reason: Text }

pub Refusal is Shown {
  fn text(self) -> Text { @reason }
}
