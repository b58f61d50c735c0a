// The command line.
import cli
import unicode
import ./assessment { Questions }
import ./combinations { SampleSize }
import ./scatter { Kappa, Scatter, Truncation, exact }
import ./units { Height, ReturnPeriod }

// Works out the yearly chance of exceeding each tsunami height at each town, and ranks the sources.
// STUDY is a folder with tree.csv, scenarios.csv, towns.csv and runs/. The results are saved in
// OUT.
pub data Options {
  study: cli.File,
  out: cli.File,
  heights: Heights?,  // heights to report, in meters, such as 1,3,10
  periods: Periods?,  // return periods to report, in years, such as 100,1000
  combinations: SampleSize = 10_000,  // if the trees have more combinations, sample this many
  no_data: List<Marks>,  // heights that mean no data in the runs, such as 99.99,0
  kappa: List<Kappa>,  // the simulation's error as a factor, 1 to 3 (1 by default); the last counts
  truncation: List<Truncation>,  // its reach in deviations, 1 to 10 (3 by default); the last counts
  assume: List<Text>,  // take this branch to be true, such as "Japan Trench:whole/rare"
}

pub Options is cli.Cli {
  study as "STUDY",
  out as "OUT",
  heights as "--heights LIST",
  periods as "--periods LIST",
  no_data as "--no-data LIST",
  kappa as "--kappa K",
  truncation as "--truncation N",
  assume as "--assume SOURCE:BRANCH"
}

const usual_heights: List<Height> = [20, 50, 100, 200, 300, 500, 750, 1000, 1500, 2000, 3000]
const usual_periods: List<ReturnPeriod> = [50, 100, 250, 500, 1000, 2500, 5000, 10_000]

pub fn Options.questions(self) -> Questions {
  Questions {
    heights: if @heights is some(given) { given.list } else { usual_heights },
    periods: if @periods is some(given) { given.list } else { usual_periods },
  }
}

// The last use of each counts. They're lists so that a bad value is refused wherever it comes.
pub fn Options.scatter(self) -> Scatter {
  Scatter {
    kappa: @kappa.last() else exact.kappa,
    truncation: @truncation.last() else exact.truncation,
  }
}

// Every use of --no-data counts, since a mark that was dropped would be taken as a height.
pub fn Options.marks(self) -> List<F64> { @no_data.flat_map(given => given.list) }

pub type Heights { list: List<Height> }

pub Heights is Shown, FromText {
  misfit = "must be meters from 0 to 600, with up to two decimals, such as 0.5,3,10"

  fn text(self) -> Text { @list.map(height => units.meters_text(height)).join(",") }

  fn read(text: Str) -> Heights? {
    var list = List<Height>()
    for item in text.split(',') { list.push(try read_whole_centimeters(item.trim())) }
    list.sort()
    list.dedup()
    Heights { list }
  }
}

// Rounding a height that's asked about would answer a different question.
fn read_whole_centimeters(text: Str) -> Height? { Height.of((try units.Meters.read(text)).units) }

pub type Periods { list: List<ReturnPeriod> }

pub Periods is Shown, FromText {
  misfit = "must be whole numbers of years, such as 100,1000"

  fn text(self) -> Text { @list.map(years => "{years}").join(",") }

  fn read(text: Str) -> Periods? {
    var list = List<ReturnPeriod>()
    for item in text.split(',') { list.push(try ReturnPeriod.of(try item.trim().to_int())) }
    list.sort()
    list.dedup()
    Periods { list }
  }
}

pub type Marks { list: List<F64> }

pub Marks is Shown, FromText {
  misfit = "must be numbers, such as 99.99,0"

  fn text(self) -> Text { @list.map(mark => "{mark}").join(",") }

  fn read(text: Str) -> Marks? {
    var list = List<F64>()
    for item in text.split(',') {
      mark = unicode.trim(item).parse_float() catch error {
        // One that's too large for a float is still a number, though no height can equal it.
        if error is :too_large { continue }
        return none
      }

      list.push(mark)
    }

    Marks { list }
  }
}
