import io
import system { FakeDisk, FakeStdin }

with Stdin = FakeStdin.new(""), Fs, Disk, FileInfo, FileControl = FakeDisk.new()

fn read_all(input: [u8]) -> List<Request> {
  Stdin.input = copy input
  var requests = Requests.open(none), found = List<Request>()
  while requests.next() is some(request) { found.push(request) }
  found
}

fn sample(balance: BalanceId, label: Label) -> Request { :sample(Sample { balance, label }) }

test "a label is any text without a control character" {
  label = each("S-1", `Salt, "dry"`, "# 4", "../%2e", "Wäge\u{a0}gut", "\u{200f}א", "=1+1")
  expect read_all("Room 2\t{label}\n") == [sample("Room 2", Label(label))]
}

test "any other line is a bad request, and reading goes on" {
  line =
    each("A", "A S", "A\t", "\tS", "..\tS", "a/b\tS", "A\tS\t1", "A\tS\r1", "A\tS\u{9b}", "A\t\0")
  expect read_all("# morning\n\n{line}\nB\tS") == [:bad(3), sample("B", "S")]
}

test "a line that isn't UTF-8 is a bad request, even if it's a comment or a mark was cut off" {
  start = each("", "A\tS", "# caf")
  expect read_all(concat([start, [0xef, 0xbb], "\nA\tS\u{feff}", [0xe9], "\u{feff}B\tS"]))
    == [:bad(1), sample("A", "S"), :bad(2), sample("B", "S")]
}

test "a request doesn't wait for further input" {
  Stdin.stays_open = true
  Stdin.input = concat(["A\tS", each("\n", "\r\n", "\u{feff}")])
  var requests = Requests.open(none)
  expect requests.next() == sample("A", "S")
}

test "a folder can't be opened" {
  io.make_folders("samples")
  expect Requests.open("samples") fails io.Error { reason: :is_folder, .. }
}

table Blank | text: Str {
  nothing   | ""
  space     | " "
  tab       | "\t"
  no_break  | "\u{a0}"
}

type Content = empty | comment | name_alone | request

table Ending | text: Str  | lines: Int {
  unix       | "\n"       | 1
  windows    | "\r\n"     | 1
  next_file  | "\u{feff}" | 0
}

test "the requests are those that the reader sees, however the input is cut up" (
  lines: List<(Content, [Blank; 4], Ending)>,
  cuts: List<u8>,
) {
  var text = "", expected = List<Request>(), line_number = 1
  for at, (content, blanks, ending) in lines {
    middle = match content {
      :empty => ""
      :comment => "# A\tS"
      :name_alone => "Wägeraum 3"
      :request => "Wägeraum 3{blanks[1].text}\t{blanks[2].text}S {at}"
    }

    text.add("{blanks[0].text}{middle}{blanks[3].text}{ending.text}")
    if content is :name_alone { expected.push(:bad(line_number)) }
    if content is :request { expected.push(sample("Wägeraum 3", Label("S {at}"))) }
    line_number += ending.lines
  }

  var sent = 0
  for at, cut in cuts {
    size = min(Int(cut) % 16 + 1, text.size - sent)
    if size > 0 { Stdin.after(1s * (at + 1), text.bytes[sent..sent + size]) }
    sent += size
  }

  if sent < text.size { Stdin.after(1s * (cuts.size + 1), text.bytes[sent..]) }
  expect read_all("") == expected
}

// Offsets and sizes are in hundredths of the file's size.
type Percent = Int where 0 <= it <= 100

type Change =
  | nothing
  | overwrite(from: Percent)
  | insert(at: Percent)
  | shorten(to: Percent)
  | append

type LabelSize = Int where 1 <= it <= 9000
type Batch = List<(LabelSize, Change)> where it.size <= 12

fn changed(file: [u8], change: Change) -> List<u8> {
  match change {
    :nothing => copy file
    :overwrite(from) => {
      kept = file.size * from / 100
      concat([file[..kept], "B\tT\n".repeat(file.size).bytes[..file.size - kept]])
    }
    :insert(at) => concat([file[..file.size * at / 100], "-b", file[file.size * at / 100..]])
    :shorten(to) => copy file[..file.size * to / 100]
    :append => concat([file, "B\tT\n"])
  }
}

test "a file's requests are the lines that it had when it was opened, whatever becomes of it" (
  batch: Batch,
  is_last_line_open: Bool,
) {
  labels = List.filled_by(batch.size, at => "{at}".repeat(batch[at].0))
  text = labels.map(label => "A\t{label}\n").join("")
  Fs.files["q"] = copy (if is_last_line_open { text.trim_suffix("\n") } else { text[..] }).bytes

  var requests = Requests.open("q")
  for at, (_, change) in batch {
    Fs.files["q"] = changed(Fs.files["q"], change)
    expect requests.next() == sample("A", Label(labels[at]))
  }

  expect requests.next() is none
}
