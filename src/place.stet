// How far someone has got through pictures that are in order of a time, and then of id.
//
// Which time that is depends on the order. A lookup and a hold's sweep go by when pictures were
// `taken`, and expiry goes by when they were `received`.

// It's just after the picture with this id, which may have gone. With no id, it's before all those
// that have this time.
pub data Place { time: Moment, id: Text = "" }

pub Place is Ordered
