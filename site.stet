// A provider of Recorder that speaks the JSON protocol in README.md, to the site that the program
// lends through grants.Site. The package never learns that site's address or credential.

part of platdeed

// `service` is the site's name in the program's grant, which only matters if that has several.
pub data SiteRecorder { service: Text = "recorder", retry: web.Retry? = web.Retry {} }

data Listing { documents: List<Document> }

Listing is Json
pub Document is Json
pub Page is Json

pub SiteRecorder is Recorder {
  fn search(self, parcel: Str) -> Recorder.search uses Clock, grants.Site, tasks {
    match @get<Listing>("/index?parcel={parcel}") {
      :found(listing) => :found(listing.documents)
      :missing => :missing
      :unavailable(why) => :unavailable(why)
    }
  }

  fn fetch(self, document: Str, page: PageNumber) -> Recorder.fetch uses Clock, grants.Site, tasks {
    match @get<Page>("/page?document={document}&number={page}") {
      :found(found) => :found(found)
      :missing => :missing
      :unavailable(why) => :unavailable(why)
    }
  }
}

type Reply<T> = found(T) | missing | unavailable(Text)

fn SiteRecorder.get<T: Json + Owned>(self, path: Href) -> Reply<T> {
  // The lookup's own time limit is the one that applies. The usual 10s would end a slow search.
  client = grants.SiteClient { service: @service, timeout: forever, retry: @retry }
  match client.send(path, web.Request {}) {
    :response(response) if response.status == 200 => {
      :found(json.decode<T>(response.full_body()) catch e {
        return :unavailable("its answer couldn't be read: {e}")
      })
    }
    :response(response) if response.status == 404 => :missing
    :response(response) => :unavailable("it answered with status {response.status}")
    other => :unavailable(other.describe())
  }
}
