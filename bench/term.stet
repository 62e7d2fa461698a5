// Times a term of a large online course. Answers are recorded one at a time, as a log has them.
// There's a fit and a report after each quarter, and toward the end each answer is followed by its
// student's progress. Only the course's calls are timed, and not making up the log.

import mastery { Answer, Course, DatedProgress, FitOptions, Progress, Rates, Skill }
import random { Rng }

const skill_count = 60
const quarters = 4

// In a dated term, the answers are spread evenly over this many days.
const days = 100

// The last one in 40 answers is followed by its student's progress.
const watched_share = 40

// The log is made up in batches, so that it takes little memory, and seldom pushes the course's own
// data out of the caches. It's written out and read back a page at a time, as a file would be.
const batch_lines = 1 << 20
const page_lines = 1024

// In a `steady` log a student finishes one skill before starting the next. A `restless` one has the
// same answers, but each student switches among all of their skills at random.
type Order = steady | restless

// A student's work on one skill.
data Run { skill: u8, left: u16, knows: Bool }

// Makes up the log. Each line is from any student who has answers left to give.
type Term {
  rng: Rng,
  order: Order,
  truths: List<Rates>,
  runs: List<List<Run>>,  // Each student's unfinished runs, with the earliest skill last.
  active: List<Int>,
  answers: Int,
}

fn Term.new(students: Size, order: Order) -> Term {
  var rng = random.new(1), runs = List<List<Run>>(), answers = 0
  truths = List.filled_by(skill_count, _ => Rates {
    prior: 0.05 + 0.6 * rng.float(),
    learn: 0.02 + 0.3 * rng.float(),
    guess: 0.05 + 0.4 * rng.float(),
    slip: 0.02 + 0.2 * rng.float(),
  })

  for _ in 0..students {
    var own = List<Run>()
    for skill, truth in truths {
      length = if rng.below(200) == 0 { 200 + rng.below(400) } else { 3 + rng.below(28) }
      own.push(Run { skill: u8(skill), left: u16(length), knows: rng.chance(truth.prior) })
      answers += length
      if rng.chance(0.043) { break }  // The student drops out.
    }

    runs.push(own.reversed())
  }

  Term { rng, order, truths, runs, active: List.filled_by(students, student => student), answers }
}

data Event { student: u32, skill: u8, is_right: Bool }

fn Term.next(edit self) -> Event {
  place = @rng.below(@active.size)
  student = @active[place]
  edit runs = @runs[student]
  at = if @order is :steady { runs.size - 1 } else { @rng.below(runs.size) }
  edit run = runs[at]
  truth = @truths[run.skill]
  is_right = @rng.chance(if run.knows { 1.0 - truth.slip } else { truth.guess })
  event = Event { student: u32(student), skill: run.skill, is_right }

  run.knows = run.knows or @rng.chance(truth.learn)
  run.left -= 1
  if run.left == 0 { runs.swap_remove(at) }
  if runs.is_empty() { @active.swap_remove(place) }
  event
}

fn Term.batch(edit self, count: Size) -> List<Event> { List.filled_by(count, _ => @next()) }

// Each line is like "student12,skill3,+".
fn write_page(events: [Event], prefix: Str) -> Text {
  var page = ""
  for event in events {
    page.add(
      "{prefix}{event.student},skill{event.skill},{if event.is_right { "+" } else { "-" }}\n"
    )
  }

  page
}

data Line { student: Str, skill: Str, answer: Answer }

fn read_line(line: Str) -> Line {
  (student, rest) = line.cut(',')
  (skill, mark) = (rest else panic("a line has three parts")).cut(',')
  Line { student, skill, answer: if mark == "+" { :right } else { :wrong } }
}

// Each skill needs up to three of the six before it.
fn syllabus() -> List<Skill> {
  var rng = random.new(2)
  List.filled_by(skill_count, number => {
    var needs = List<Text>()
    for _ in 0..min(number, rng.below(4)) {
      needs.push_unique("skill{number - 1 - rng.below(min(number, 6))}")
    }

    Skill { name: "skill{number}", needs }
  })
}

// Sums up what the course said, so that two builds can be compared.
type Digest { chances: F64 = 0.0, advice: u64 = 0 }

fn Digest.add(edit self, progress: Progress) {
  var chances = 0.0, advice = u64(progress.next?.size else 0)
  for standing in progress.skills {
    chances += standing.chance
    advice = advice.rotate_left(3) ^ u64(standing.answers * 3 + Int(standing.status))
  }

  @chances += chances
  @advice = @advice *% 31 +% advice
}

fn Digest.add_dated(edit self, progress: DatedProgress) {
  var chances = 0.0, advice = u64((progress.next?.size else 0) + (progress.come_back else 0))
  for standing in progress.skills {
    chances += standing.chance
    review = 2 * (standing.review_day else 0) + Int(standing.is_due)
    advice = advice.rotate_left(3) ^ u64(standing.answers * 3 + Int(standing.status) + review)
  }

  @chances += chances
  @advice = @advice *% 31 +% advice
}

type Times {
  record: Duration = 0s,
  fit: Duration = 0s,
  report: Duration = 0s,
  watch: Duration = 0s,
}

// Returns the time that the course took.
fn record_page(edit course: Course, page: Str, is_watched: Bool, edit digest: Digest) -> Duration {
  lines = page.lines().map(line => read_line(line))
  start = Clock.monotonic()
  for line in lines {
    course.record(line.student, line.skill, [line.answer])
    if is_watched { digest.add(course.progress(line.student)) }
  }

  Clock.monotonic() - start
}

fn record_page_on(
  edit course: Course,
  page: Str,
  day: Int,
  is_watched: Bool,
  edit digest: Digest,
) -> Duration {
  lines = page.lines().map(line => read_line(line))
  start = Clock.monotonic()
  for line in lines {
    course.record_on(line.student, line.skill, [line.answer], day)
    if is_watched { digest.add_dated(course.progress_on(line.student, day)) }
  }

  Clock.monotonic() - start
}

fn run_term(students: Size, order: Order, prefix: Str, options: FitOptions, is_dated: Bool) {
  var term = Term(students, order), course = Course(syllabus())
  var times = Times {}, digest = Digest {}, done = 0, today: Int? = none
  first_watched = term.answers - term.answers / watched_share
  for quarter in 1..=quarters {
    end = term.answers * quarter / quarters
    while done < end {
      is_watched = done >= first_watched
      count = min(batch_lines, (if is_watched { end } else { min(end, first_watched) }) - done)
      done += count
      batch = term.batch(count)
      for at in 0..count by page_lines {
        page = write_page(batch[at..].first_items(page_lines), prefix)
        if is_dated { today = (done - count + at) * days / term.answers }
        spent = if today is some(day) {
          record_page_on(edit course, page, day, is_watched, edit digest)
        } else {
          record_page(edit course, page, is_watched, edit digest)
        }

        if is_watched { times.watch += spent } else { times.record += spent }
      }
    }

    start = Clock.monotonic()
    fits = course.fit(options)
    fitted = Clock.monotonic()
    if today is some(day) {
      for progress in course.report_on(day) { digest.add_dated(progress) }
    } else {
      for progress in course.report() { digest.add(progress) }
    }

    times.fit += fitted - start
    times.report += Clock.monotonic() - fitted

    guesses = fits.values().sum(fit => fit.rates.guess)
    Console.print("quarter {quarter}: the guess rates add up to {guesses.to_fixed(9)}")
  }

  Console.print("{done} answers, chances {digest.chances.to_fixed(3)}, advice {digest.advice}")
  Log.line("record {times.record.ms()} ms, fit {times.fit.ms()} ms, report {times.report.ms()} ms")
  total = times.record + times.fit + times.report + times.watch
  Log.line("record with progress {times.watch.ms()} ms, total {total.ms()} ms")
}

fn main() -> u8 {
  arguments = Env.args()
  students = arguments.first()?.to_int() else return usage()
  if Size.of(students) is none { return usage() }

  order: Order = if arguments.any(word => word == "restless") { :restless } else { :steady }
  has_long_names = arguments.any(word => word == "long-names")
  has_learn_limit = not arguments.any(word => word == "no-learn-limit")
  run_term(
    students,
    order,
    if has_long_names { "an.address.at.some.school.example/" } else { "student" },
    if has_learn_limit { FitOptions {} } else { FitOptions { max_learn: 0.999 } },
    is_dated: arguments.any(word => word == "dated"),
  )
  0
}

fn usage() -> u8 {
  Log.line("usage: term STUDENTS [restless] [long-names] [no-learn-limit] [dated]")
  2
}
