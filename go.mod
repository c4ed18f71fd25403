module glue

go 1.23

require desk v0.0.0

replace desk => ./desk
