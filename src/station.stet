// All that one end of the link remembers, apart from the bytes of the mail itself.
import bytes { Bytes }
import ./link { Link }

pub data Station { link: Link }
pub Station is Bytes
