// A solution to each room, in order, as the keys to press.

pub const solutions: List<Text> = [
  "dd sassedddwwwddssddwsss",
  "ds dedddxsssaaaaa",
  "d dsededddeddsessaaeaaeaaaa",
  "wd ddwweaaddssssa wedddwwdddssassd",
  "dd sassxe eddwddwwddsssd",
  "dd ssddwesaaaa deedddddddew sessasaaaaaaa",
]
