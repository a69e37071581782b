// What a damaged aid runs, and whose may be rebuilt.
import server/scenarios { CommandResult, run_command, write_file }
import ./model { Wish, command }
import ./scenes {
  aid_file, damage, file_of, files_in, make_folder, pair_strangers, succeed, succeed_all,
  with_paired_aids,
}

test "a damaged aid runs standalone at the lowest volume, until its partner rebuilds it"
    with scenarios {
  with_paired_aids(() => {
    (side, other) = each(("left", "right"), ("right", "left"))
    latest = succeed("-q set --microphone back --left-ceiling 7 --right-ceiling 5")
    write_file(aid_file(side), file_of(side).replace("back", "front"))

    alone = run_command("--{other} nowhere louder")
    expect alone.exit_code == 1
      and alone.stdout.contains(
        "standalone program, microphone surround, noise reduction off; volume 0,"
      )
    expect succeed("status")
      == "Rebuilt the {side} aid's damaged memory from its partner. Anything adjusted on it alone is lost.\n{latest}"
  })
}

test "a rebuilt aid follows the steps that its partner made alone" with scenarios {
  with_paired_aids(() => {
    succeed_all(["set --microphone back --left-volume 9", "--left nowhere quieter 2"])
    damage("left")
    expect run_command("--right nowhere louder") == CommandResult {
      exit_code: 1,
      stdout: """
        left:  standalone program, microphone surround, noise reduction off; volume 0, since its memory is damaged
        right: away ("nowhere": no such file or folder)

        """,
      stderr: "twoears: there's no working aid in either folder\n",
    }

    expect succeed("status") == """
      Rebuilt the left aid's damaged memory from its partner. Anything adjusted on it alone is lost.
      While alone, the right aid's volume went to 2.
      The left aid follows it 2 steps down.
      Saved change 3 (left volume from 9 to 7, right volume from 4 to 2).
      left:  everyday program, microphone back, noise reduction mild; volume 7 of 12, tone neutral
      right: everyday program, microphone back, noise reduction mild; volume 2 of 8, tone neutral

      """
  })
}

type Harm = cut | flipped_bits(Mask) | wiped(Length) | dropped(Length)
type Mask = u8 where it != 0
type Length = Int where 1 <= it <= 64

// Harms the folder's file at a byte that's drawn from `first` on. It's always changed.
fn harm_file(folder: Str, harm: Harm, drawn: u16, first: Int) {
  var file = file_of(folder).into_bytes()
  at = first + Int(drawn) % (file.size - first)
  match harm {
    :cut => file.truncate(at)
    :flipped_bits(mask) => file[at] = file[at] ^ mask
    :wiped(length) => for i in at..min(at + length, file.size) { file[i] = 0 }
    :dropped(length) => file.remove_range(at, min(at + length, file.size))
  }

  write_file(aid_file(folder), file)
}

// A file begins by saying which pair and which side it's for.
fn end_of_owner(folder: Str) -> Int {
  file_of(folder).find_bytes(`"current"`) else panic("every aid has a current version")
}

// Two aids that mustn't be joined. `spare` is a second left aid of my own pair.
table Mixup   | left: Str    | right: Str    | damaged: Str {
  their_right | "left"       | "other-right" | "other-right"
  their_left  | "other-left" | "right"       | "other-left"
  my_left     | "left"       | "other-right" | "left"
  my_right    | "other-left" | "right"       | "right"
  two_lefts   | "left"       | "spare"       | "spare"
}

test "an aid that still shows its owner isn't joined to another, whatever else is damaged" (
  harm: Harm,
  drawn: u16,
  wish: Wish,
) with scenarios {
  with_paired_aids(() => {
    pair_strangers(3, 2)
    make_folder("spare")
    write_file(aid_file("spare"), file_of("left"))
    mixup = each(Mixup.all)
    harm_file(mixup.damaged, harm, drawn, end_of_owner(mixup.damaged))

    before = files_in([mixup.left, mixup.right])
    done = run_command("--left {mixup.left} --right {mixup.right} {command(:both, wish)}")
    expect done.exit_code == 1
    expect files_in([mixup.left, mixup.right]) == before
  })
}

test "my own aid is rebuilt, wherever it's damaged" (harm: Harm, drawn: u16) with scenarios {
  with_paired_aids(() => {
    before = succeed("-q set --program music")
    side = each("left", "right")

    // The first draw keeps to the part that names the owner.
    harm_file(side, harm, each(drawn % u16(end_of_owner(side)), drawn), 0)
    expect succeed("status").starts_with("Rebuilt the {side} aid's damaged memory")
    expect succeed("-q status") == before
  })
}
