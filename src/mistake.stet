// Something that's wrong in a budget or a forecast. It has no line if it's about the whole file.
pub data Mistake { line: Int?, message: Text }
