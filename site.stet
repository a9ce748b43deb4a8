// A provider of Recorder that speaks the JSON protocol in README.md, to the site that the program
// lends through grants.Site. The package never learns that site's address or credential.

part of platdeed

// `service` is the site's name in the program's grant, which only matters if that has several.
pub data SiteRecorder { service: Text = "recorder", retry: web.Retry? = web.Retry {} }

DocumentKind is Json
pub Document is Json
pub Page is Json

pub SiteRecorder is Recorder {
  fn search(self, parcel: Str) -> Recorder.search uses Clock, grants.Site, tasks {
    match @get("/index?parcel={parcel}", read_index) {
      :found(documents) => :found(documents)
      :missing => :missing
      :unavailable(why) => :unavailable(why)
    }
  }

  fn fetch(self, document: Str, page: PageNumber) -> Recorder.fetch uses Clock, grants.Site, tasks {
    match @get("/page?document={document}&number={page}", read_page) {
      :found(found) => :found(found)
      :missing => :missing
      :unavailable(why) => :unavailable(why)
    }
  }
}

fn read_index(body: [u8]) -> List<Document> fails json.Error {
  json.parse(body).at("documents").list(f: entry => Document {
    id: entry.at("id").decode<DocumentId>(),
    kind: entry.at("kind").decode<DocumentKind>(),
    recorded: entry.at("recorded").decode<time.Date>(),
    order_in_day: entry.at("order_in_day").decode<Int>(),
    page_count: entry.at("page_count").decode<PageNumber>(),
    grantor: entry.at("grantor").opt_text() else "",
    grantee: entry.at("grantee").opt_text() else "",
  })
}

fn read_page(body: [u8]) -> Page fails json.Error {
  sent = json.parse(body)
  Page {
    document: sent.at("document").decode<DocumentId>(),
    number: sent.at("number").decode<PageNumber>(),
    calls: sent.at("calls").list(f: read_line_call),
  }
}

fn read_line_call(sent: json.Node) -> LineCall fails json.Error {
  sent.deny_unknown_names(["parcel", "adjoiner", "leg", "says"])
  adjoiner = sent.at("adjoiner")
  LineCall {
    parcel: sent.at("parcel").decode<ParcelId>(),
    adjoiner: if adjoiner.has_value() { adjoiner.decode<ParcelId>() } else { none },
    leg: sent.at("leg").opt_text() else "",
    says: read_call(sent.at("says")),
  }
}

// Decoding skips a field that it doesn't expect, which would change a call: 10 chains with "units"
// for "unit" would be read as 10 feet, and a distance inside a course would be lost.
// `decode_strict` would also refuse 2.0 degrees, and a null in another kind's field.
fn read_call(sent: json.Node) -> Call fails json.Error {
  call = sent.decode<Call>()
  sent.deny_unknown_names(call_fields)
  for name in call_fields {
    if not fields_of(call.rank()).has(name) and sent.at(name).has_value() {
      fail sent.at(name).error("belongs to another kind of call")
    }
  }

  call
}

table fields_of(rank: Rank) -> [Str] {
  :monument => ["call", "description", "corner"]
  :course   => ["call", "from", "degrees", "minutes", "seconds", "toward", "start", "end"]
  :distance => ["call", "amount", "unit"]
  :area     => ["call", "parcel", "amount", "unit"]
}

const call_fields = Rank.all.flat_map(rank => fields_of(rank))

type Reply<T> = found(T) | missing | unavailable(Text)

fn SiteRecorder.get<T: Owned>(
  self,
  path: Href,
  decode: fn([u8]) -> T fails json.Error,
) -> Reply<T> {
  // The lookup's own time limit is the one that applies. The usual 10s would end a slow search.
  client = grants.SiteClient { service: @service, timeout: forever, retry: @retry }
  match client.send(path, web.Request {}) {
    :response(response) if response.status == 200 => {
      :found(decode(response.full_body()) catch e {
        return :unavailable("its answer couldn't be read: {e}")
      })
    }
    :response(response) if response.status == 404 => :missing
    :response(response) => :unavailable("it answered with status {response.status}")
    other => :unavailable(other.describe())
  }
}
