// What can be wrong with a flow file.

// A fault in one code or line, worded for the person who wrote the file.
pub data Invalid { message: Text }

pub data Mistake { line: Int, message: Text }

// Every mistake that was found, in the order of the file's lines.
pub data Mistakes { all: List<Mistake> }
