// A link or a save holds only a yard's code, and the yard is made again from that. These tests hold
// each code to the yard that it has always named. If one fails, then people's links and saves now
// open other yards. So don't update it, but give the new yards new codes.
import codec
import sha256
import ./samples { map_of }
import ./works { from_code }
import ./yard { Yard }

fn yard_named(code: Str) -> Yard {
  (from_code(code) else panic("{code} names no yard")).puzzle().yard
}

// Stands for all that a player sees of a yard: its chimneys, its sheds and its markers.
fn fingerprint(code: Str) -> Text {
  yard = yard_named(code)
  heights = yard.heights.map(height => "{height}").join(" ")
  codec.hex(sha256.sha256("{heights}\n{map_of(yard)}")[..3])
}

// Those of a run of codes, ten to a line.
fn fingerprints(prefix: Str, from: Int, count: Size) -> Text {
  all = List.filled_by(count, at => fingerprint("{prefix}{from + at}"))
  all.chunks(10).map(line => line.join(" ")).join("\n")
}

test "a link opens the map that it always has" {
  expect map_of(yard_named("small-77")) == """
    . . . . # #
    . 1 . # # .
    . 5 2 . . 3
    . 3 . 0 . .
    . . . . . 3
    . . . 0 # .
    """
}

test "the numbered yards keep their maps and their order" {
  expect fingerprints("", 1, 12) == """
    42ca3d ca8f58 488264 57f4fc 7114d4 dbded5 038370 083b1d 997738 10ce23
    8c95d4 9118cc
    """
}

test "the small yards stay the same" {
  expect fingerprints("small-", 0, 20) == """
    133cf5 7af82d 69d86d 921c79 54f5eb 74b5d3 2bd82e 1a2b2b f4e2f1 4df716
    c49db3 ff430c c64eb0 a6977d 62b06b fade63 9af957 ea9fda b864f1 706ac8
    """
}

test "the medium yards stay the same" {
  expect fingerprints("medium-", 0, 20) == """
    c797d1 45723a 8e2674 6504fd 46ec0b 7b91c5 72e4d9 b5bb7e dad195 cc433b
    149099 1f242b b150dd 9378dd 464059 dc5690 141338 943f8b a9c6ae 5938d4
    """
}

test "the large yards stay the same" {
  expect fingerprints("large-", 0, 8) == """
    44c223 9334de 203c33 a18c48 e4edc6 017f2e b26325 674729
    """
}

// The last seeds, and some days, including the first and the last that a link can name.
test fingerprint {
  "small-999999"  => "d2899d"
  "medium-999999" => "923560"
  "large-999999"  => "27b6d0"
  "2027-01-08"    => "e3f9f4"
  "2027-12-31"    => "c5c44f"
  "2028-02-29"    => "3fbe7b"
  "0000-01-01"    => "b60da3"
  "9999-12-31"    => "458edc"
}
