// What the example tests share, apart from their schemas, which are in schemas.stet.
import fieldmask { Schema }

// Returns a selection's standard form, or else its error's message.
pub fn answer(schema: Schema, text: Str) -> Text {
  mask = schema.parse(text) catch e { return "{e}" }
  mask.text()
}

// Returns the message that a call fails with, or "accepted" if it doesn't fail.
pub fn refusal<T, E: Shown>(call: fn() -> T fails E) -> Text {
  _ = call() catch e { return "{e}" }
  "accepted"
}
