// A provider of Recorder that speaks the JSON protocol in README.md, to the site that the program
// lends through grants.Site. The package never learns that site's address or credential.

part of platdeed

// `service` is the site's name in the program's grant, which only matters if that has several.
pub data SiteRecorder { service: Text = "recorder", retry: web.Retry? = web.Retry {} }

data Listing { documents: List<Document> }

Listing is Json
pub Document is Json
pub Page is Json

pub SiteRecorder is Recorder {
  fn search(self, parcel: Str) -> Recorder.search uses Clock, grants.Site, tasks {
    match @get("/index?parcel={parcel}", body => json.decode<Listing>(body)) {
      :found(listing) => :found(listing.documents)
      :missing => :missing
      :unavailable(why) => :unavailable(why)
    }
  }

  fn fetch(self, document: Str, page: PageNumber) -> Recorder.fetch uses Clock, grants.Site, tasks {
    match @get("/page?document={document}&number={page}", read_page) {
      :found(found) => :found(found)
      :missing => :missing
      :unavailable(why) => :unavailable(why)
    }
  }
}

// Decoding skips a field that it doesn't expect, which would change a call: 10 chains with "units"
// for "unit" would be read as 10 feet, and a distance inside a course would be lost.
// `decode_strict` would also refuse 2.0 degrees.
fn read_page(body: [u8]) -> Page fails json.Error {
  page = json.decode<Page>(body)
  sent = json.parse(body)
  for call in sent.at("calls").items() {
    call.deny_unknown_names(["parcel", "adjoiner", "leg", "says"])
    deny_stray_fields(call.at("says"))
  }

  page
}

// Another kind of call's field may be there only as a null, which loses nothing.
fn deny_stray_fields(says: json.Node) fails json.Error {
  says.deny_unknown_names(call_fields)
  own_fields = fields_of(says.decode<Call>().rank())
  for name in call_fields {
    if not own_fields.has(name) and says.at(name).has_value() {
      fail says.at(name).error("belongs to another kind of call")
    }
  }
}

table fields_of(rank: Rank) -> [Str] {
  :monument => ["call", "description"]
  :course   => ["call", "from", "degrees", "minutes", "seconds", "toward"]
  :distance => ["call", "amount", "unit"]
  :area     => ["call", "parcel", "amount", "unit"]
}

const call_fields = Rank.all.flat_map(rank => fields_of(rank))

type Reply<T> = found(T) | missing | unavailable(Text)

fn SiteRecorder.get<T: Owned>(
  self,
  path: Href,
  decode: fn([u8]) -> T fails json.Error,
) -> Reply<T> {
  // The lookup's own time limit is the one that applies. The usual 10s would end a slow search.
  client = grants.SiteClient { service: @service, timeout: forever, retry: @retry }
  match client.send(path, web.Request {}) {
    :response(response) if response.status == 200 => {
      :found(decode(response.full_body()) catch e {
        return :unavailable("its answer couldn't be read: {e}")
      })
    }
    :response(response) if response.status == 404 => :missing
    :response(response) => :unavailable("it answered with status {response.status}")
    other => :unavailable(other.describe())
  }
}
