import ./notices { Machine }
import ./serials { Serial }

// The machine that most tests order for.
pub fn washer() -> Machine {
  Machine { model: "W1", serial: Serial.parse("150") else panic("serial") }
}
