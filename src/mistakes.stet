// What can be wrong with a flow file.

// A fault in one code or line, worded for the person who wrote the file.
pub data Invalid { message: Text }
