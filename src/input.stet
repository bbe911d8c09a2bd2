// A file can't be used at all, as opposed to one of its cells.
pub data Unusable { message: Text }
