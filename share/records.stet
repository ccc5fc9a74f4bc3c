// What people type into the forms. A form shows the message that follows each `where`.
import unicode
import ./rates { Rates }

pub type Name = Text
  where not it.is_blank() and it.char_count() <= 100, "Enter a name of up to 100 characters."

// A machine's tag or a job's number.
pub type Code = Text
  where not it.is_blank() and it.char_count() <= 20, "Enter from 1 to 20 characters."

// Why a late correction was made.
pub type Reason = Text where not it.is_blank() and it.char_count() <= 200

pub fn reason_in(typed: Str?) -> Reason? { Reason.of(unicode.trim(typed else "")) }

pub table MachineKind | label: Str {
  generator           | "Generator"
  compactor           | "Compactor"
  pump                | "Pump"
  compressor          | "Compressor"
  lighting            | "Lighting"
  heater              | "Heater"
  lift                | "Lift"
  other               | "Other"
}

pub data MachineDetails { tag: Code, name: Name, kind: MachineKind = :generator, rates: Rates }

pub data JobDetails { number: Code, name: Name, foreman_ids: List<Text> = [] }
