// Whose aid may be rebuilt, over drawn damage to its file.
import server/scenarios { read_file_bytes, run_command, write_file }
import ./plain { Wish, command }
import ./scenes { aid_file, make_folder, succeed, with_paired_aids }

type Harm = cut | flipped_bits(Mask) | wiped(Length) | dropped(Length)
type Mask = u8 where it != 0
type Length = Int where 1 <= it <= 64

// Harms the folder's file at a byte that's drawn from `first` on. It's always changed.
fn harm_file(folder: Str, harm: Harm, drawn: u16, first: Int) {
  var file = read_file_bytes(aid_file(folder)) else panic("there's an aid to damage")
  at = first + Int(drawn) % (file.size - first)
  match harm {
    :cut => file.truncate(at)
    :flipped_bits(mask) => file[at] = file[at] ^ mask
    :wiped(length) => for i in at..min(at + length, file.size) { file[i] = 0 }
    :dropped(length) => file.remove_range(at, min(at + length, file.size))
  }

  write_file(aid_file(folder), file)
}

// A file begins by saying which pair and which side it's for.
fn end_of_owner(folder: Str) -> Int {
  file = read_file_bytes(aid_file(folder)) else panic("it's paired")
  file.find_bytes(`"current"`) else panic("every aid has a current version")
}

// Two aids that mustn't be joined. `spare` is a second left aid of my own pair.
table Mixup   | left: Str    | right: Str    | damaged: Str {
  their_right | "left"       | "other-right" | "other-right"
  their_left  | "other-left" | "right"       | "other-left"
  my_left     | "left"       | "other-right" | "left"
  my_right    | "other-left" | "right"       | "right"
  two_lefts   | "left"       | "spare"       | "spare"
}

test "an aid that still shows its owner isn't joined to another, whatever else is damaged" (
  harm: Harm,
  drawn: u16,
  wish: Wish,
) with scenarios {
  with_paired_aids(() => {
    for name in ["other-left", "other-right", "spare"] { make_folder("./{name}") }
    _ = succeed("--left other-left --right other-right pair --left-ceiling 3 --right-ceiling 2")
    write_file(aid_file("spare"), read_file_bytes(aid_file("left")) else panic("it's paired"))
    mixup = each(Mixup.all)
    harm_file(mixup.damaged, harm, drawn, end_of_owner(mixup.damaged))

    before = [mixup.left, mixup.right].map(name => read_file_bytes(aid_file(name)))
    done = run_command("--left {mixup.left} --right {mixup.right} {command(:both, wish)}")
    expect done.exit_code == 1
    expect [mixup.left, mixup.right].map(name => read_file_bytes(aid_file(name))) == before
  })
}

test "my own aid is rebuilt, wherever it's damaged" (harm: Harm, drawn: u16) with scenarios {
  with_paired_aids(() => {
    before = succeed("-q set --program music")
    side = each("left", "right")

    // The first draw keeps to the part that names the owner.
    harm_file(side, harm, each(drawn % u16(end_of_owner(side)), drawn), 0)
    expect succeed("status").starts_with("Rebuilt the {side} aid's damaged memory")
    expect succeed("-q status") == before
  })
}
