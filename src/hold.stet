// Why a draft is held: the first figure that goes wrong, and what's wrong with it.
pub data Hold { figure: Text, problem: Text }

pub Hold is Shown {
  fn text(self) -> Text { "{@figure}: {@problem}" }
}
