// A mistake on one line of the rules or the trace. Lines count from 1.
pub data BadLine { line: Size, message: Text }
