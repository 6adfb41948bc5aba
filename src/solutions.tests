// A solution to each room, in order, as the keys to press.

pub const solutions: List<Text> = [
  "dd sassedddwwwddssddwsss",
  "ds dedddxsssaaaaa",
  "d dsededddeddsessaaeaaeaaaa",
  "wd ddwweaaddssssa wedddwwdddssassd",
  "dd sassxe eddwddwwddsssd",
  "dd ssddwesaaaa deedddddddew sessasaaaaaaa",
  "wdd ssdd ddwd asaaeswxadssaa",
  "dd ss exwddddweddsssaaa",
  "dd ses wddeaasaaxwdddddddxes dssaaeaaaaa",
  "dw ddddxaaedd seasa dewddddsssaa",
  "ddd d d ae xe weesxd weesa dedddsssaaaa",
  "w wwxseaaawsdddexdea e wede exseddddsssaaa",
]
