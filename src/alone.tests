// What an aid runs and allows while its partner is away.
import server/scenarios { read_file }
import ./scenes { everyday, files, make_folder, refusal, succeed, take_away, with_paired_aids }

test "an aid that's alone keeps its program" with scenarios {
  with_paired_aids(() => {
    take_away("left")
    expect succeed("status") == """
      left:  away ("left": no such file or folder)
      right: {everyday}; volume 4 of 8, tone neutral

      """
    take_away("right")
    expect refusal("status") == "there's no working aid in either folder"
  })
}

test "an empty mount point is an aid that's away, and isn't written to" with scenarios {
  with_paired_aids(() => {
    take_away("right")
    make_folder("right")
    expect succeed("status").ends_with("right: away (its folder holds no aid)\n")
    expect read_file("right/twoears.aid") is none
  })
}

test "a request that isn't safe alone is refused whole" with scenarios {
  with_paired_aids(() => {
    before = files()
    expect refusal("--right nowhere set --left-volume 2 --microphone front")
      == "that needs both aids, because the program, microphone and noise reduction have to match in both ears"
    expect refusal("--right nowhere set --left-ceiling 20")
      == "that needs both aids, because each aid keeps a copy of both ceilings"
    expect refusal("--left nowhere set --left-tone soft")
      == "that needs both aids, because that setting belongs to the other ear"
    expect refusal("--left nowhere set --right-volume 9") == "the right ear's ceiling is 8"
    expect refusal("--left nowhere --right gone louder")
      == "there's no working aid in either folder"
    expect files() == before
  })
}
