// Clubs that several files' tests paste.

// Al and Zoë like Dune, and Bo and Di like Emma. The ë has to survive a link and a file.
pub const two_camps = "Name,Dune,Emma\nAl,5,1\nBo,1,5\nZoë,5,\nDi,2,5"

// Ada and Bea like the same books, but Bea marks two stars lower.
pub const harsh_club =
  "Name,Dune,Emma,Circe,Sula\nAda,5,4,5,4\nBea,3,2,3,2\nCy,4,5,4,5\nDev,1,3,2,3"

// Only Ada and Bea rated Circe, and Eve rated nothing.
pub const patchy_club = "Name,Dune,Emma,Circe\nAda,4,2,5\nBea,4,2,5\nCy,1,4,\nDev,1,4,\nEve,,,"

pub const potters: List<Text> = [
  "Harry Potter and the Goblet of Fire",
  "Harry Potter and the Chamber of Secrets",
  "Harry Potter and the Half-Blood Prince",
]

pub const potter_club = "Name,{potters.join(",")}\nAda,5,4,1\nBea,5,4,2"
