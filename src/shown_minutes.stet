// How the report's tables round a time. `--worse` compares times as they're shown, so the tables
// and setback.stet have to round alike.
const places = 2

pub fn text(minutes: F64) -> Text { minutes.to_fixed(places).with_commas() }

// `round_to` won't do, since near a half it may round the other way from the printed digits.
pub fn value(minutes: F64) -> F64 {
  minutes.to_fixed(places).to_float() else panic("every time is finite")
}
