// Wording that several screens share.
import system { FsError }
import ./cup { Cup }
import ./lane { Course }

// To a hundredth of a second, as in 1:05.20.
pub fn clock(time: Duration) -> Text {
  hundredths = time.ms() / 10
  "{hundredths / 6000}:{(hundredths / 100 % 60).zero_pad(2)}.{(hundredths % 100).zero_pad(2)}"
}

test clock {
  0s      => "0:00.00"
  59980ms => "0:59.98"
  65020ms => "1:05.02"
  100m    => "100:00.00"
}

// In seconds, and signed unless it's zero.
pub fn difference(time: Duration) -> Text {
  sign = if time < 0s { "-" } else if time > 0s { "+" } else { "" }
  hundredths = time.ms().abs() / 10
  "{sign}{hundredths / 100}.{(hundredths % 100).zero_pad(2)}"
}

test difference {
  0s         => "0.00"
  20ms       => "+0.02"
  0s - 400ms => "-0.40"
  154120ms   => "+154.12"
}

pub fn race_title(cup: Cup) -> Text {
  "Race {Int(cup.course) + 1} of {Course.all.size}: {cup.course.title}"
}

pub fn seed_and_race(cup: Cup) -> Text { "seed {cup.seed}, race {Int(cup.course) + 1}" }

pub const unsaved = "The cup and bests aren't saved"

pub table why_unsaved(failure: FsError) -> Str {
  :changed or :is_folder or :not_file => "the save has changed"
  :busy                               => "the save is in use by another game"
  :full                               => "the disk is full"
  :read_only                          => "the disk is read-only"
  :denied                             => "permission was denied"
  :missing or :not_folder             => "the save's folder is missing"
  :too_large                          => "the save is too large"
  else                                => "the disk gave an error"
}
