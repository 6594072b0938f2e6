// What `missing` asks for, to unblock a plan.
import server/scenarios { read_file_bytes }
import /src/main { with_machine }
import ./fixtures { with_two_nights }
import ./helpers { gens, run_job }

// Each night's job adds a feed to the balance. Only the newest of each is kept.
fn with_balance(nights: Int, scene: fn()) {
  with_machine(() => {
    _ = gens("init")
    for group in ["feed", "bal"] { _ = gens("define {group} 1") }
    _ = gens("put bal -", "0\n")
    for night in 1..=nights {
      _ = gens("put feed -", "feed {night}\n")
      run_job("n{night}", "feed@0 bal@0", "bal")
    }

    scene()
  })
}

test "one archived balance unblocks a plan" with scenarios {
  with_balance(3, () => {
    expect gens("missing") == ""
    expect gens("mark-bad 'feed#3'").contains("\nblocked n3/s missing ")
    expect gens("missing") == "bal#3v1\n"
    _ = gens("restore 'bal#3v1' -", "n2\n")
    expect gens("missing") == ""
    expect gens("plan") == """
      supply feed#3 writes feed#3v2
      rerun n3/s reads feed#3v2 bal#3v1 writes bal#4v2

      """
  })
}

test "the files from outside unblock a plan too, by recreating the rest" with scenarios {
  with_balance(3, () => {
    expect gens("missing --sources") == ""
    _ = gens("mark-bad 'feed#3'")
    expect gens("missing --sources") == "bal#1v1\nfeed#1v1\nfeed#2v1\n"
    _ = gens("restore 'bal#1' -", "0\n")
    _ = gens("restore 'feed#2' -", "feed 2\n")
    expect gens("missing --sources") == "feed#1v1\n"
    _ = gens("restore 'feed#1' -", "feed 1\n")
    expect gens("missing") + gens("missing --sources") == ""
    expect gens("plan") == """
      recreate n1/s reads feed#1v1 bal#1v1 writes bal#2v2
      recreate n2/s reads feed#2v1 bal#2v2 writes bal#3v2
      supply feed#3 writes feed#3v2
      rerun n3/s reads feed#3v2 bal#3v2 writes bal#4v2

      """
  })
}

test "missing goes by group and by rising number, and changes nothing" with scenarios {
  with_balance(11, () => {
    _ = gens("mark-bad 'feed#8'")
    saved = read_file_bytes("c/catalog")
    expect gens("missing") == "bal#8v1\nfeed#9v1\nfeed#10v1\n"
    feeds = [1, 2, 3, 4, 5, 6, 7, 9, 10].map(night => "feed#{night}v1\n").join("")
    expect gens("missing --sources") == "bal#1v1\n{feeds}"
    expect read_file_bytes("c/catalog") == saved
  })
}

test "missing leaves out a file that its step can recreate" with scenarios {
  with_two_nights(() => {
    _ = gens("mark-bad 'ledger#1'")
    expect gens("missing") + gens("missing --sources") == ""
  })

  with_two_nights(() => {
    _ = gens("put rates new")
    expect gens("mark-bad 'ledger#1'").contains("blocked post1/s")
    expect gens(each("missing", "missing --sources")) == "rates#1v1\n"
  })
}
