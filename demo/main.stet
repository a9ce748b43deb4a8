// Prints the report on a parcel, from the recorder at RECORDER_URL. It exits with 0 for a complete
// report, 3 for a provisional one, and 1 if there's no report.

import grants
import platdeed { ParcelId, Recorder, SiteRecorder }
import settings
import web

fn print_report(parcel: ParcelId) -> u8 {
  lookup = platdeed.look_up(parcel) catch e {
    Log.line("{e}")
    return 1
  }

  Console.print("{lookup}")
  match lookup {
    :complete(_) => 0
    :provisional(_) => 3
  }
}

fn main() -> u8 {
  [argument] = Env.args() else return usage()
  parcel = ParcelId.of(argument.utf8() else return usage()) else return usage()

  // The package can make these two requests of this one site, and nothing else.
  county = web.Client { site: web.site(settings.url("RECORDER_URL") else return usage()) }
  var grant = grants.allow(county, [
    grants.get("/index").allow_extra([], ["parcel"]).max_calls(1000),
    grants.get("/page").allow_extra([], ["document", "number"]).max_calls(40_000),
  ])
  with grants.Site = edit grant, Recorder = SiteRecorder {} { print_report(parcel) }
}

fn usage() -> u8 {
  Log.line("Give one parcel number, and set RECORDER_URL.")
  2
}
