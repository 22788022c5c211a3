// Compresses the path that a program took through its code blocks.

pub module
