// Places in the input files, and what can be wrong there.

pub data Line { file: Text, number: Int }

Line is Ordered

pub fn Line.label(self) -> Text { "{@file}:{@number}" }

// A mistake in an input. The message never quotes the file, since any part of it may be a secret.
pub data Problem { line: Line, message: Text }

pub fn problem(file: Str, number: Int, message: Str) -> Problem {
  Problem { line: Line { file, number }, message }
}
