// Asks the recorder one thing, within a time limit. This module is kept small and apart because
// it's the only one that can make a FetchedPage, which every citation is taken from, or a Search.

must only panic explicitly

import tasks
import ./platdeed { Cause, Document, LookupError, Page, PageNumber, Recorder }

pub type Answer<T> = got(T) | lacking(Cause)

pub type FetchedPage { pub readonly document: Document, pub readonly page: Page }
  claim @page.document == @document.id

// All that the index listed for a parcel.
pub type Search { pub readonly parcel: Text, pub readonly documents: List<Document> }
  claim not @documents.is_empty()

pub fn search(parcel: Str, time_limit: Duration) -> Answer<Search> {
  claim if succeeds and result is :got(found) {
    found.parcel == parcel
      and any Recorder.search(asked) returned :found(documents) {
        asked == parcel and documents == found.documents
      }
  }

  match tasks.within(time_limit, () => Recorder.search(parcel)) {
    :whole(:found(documents)) if not documents.is_empty() => :got(Search { parcel, documents })
    :whole(:found(_) | :missing) => :lacking(:missing)
    :whole(:unavailable(why)) => :lacking(:unavailable(why))
    :whole(:malformed) => :lacking(:unavailable("its answer was malformed"))
    :whole(:timed_out | :canceled) | :cut_short(_) => :lacking(interruption())
  }
}

pub fn fetch(document: Document, number: PageNumber, time_limit: Duration) -> Answer<FetchedPage> {
  claim if succeeds and result is :got(fetched) {
    fetched.document == document
      and fetched.page.number == number
      and any Recorder.fetch(id, asked) returned :found(page) {
        id == document.id and asked == number and page == fetched.page
      }
  }

  match tasks.within(time_limit, () => Recorder.fetch(document.id, number)) {
    :whole(:found(page)) if page.document == document.id and page.number == number => {
      :got(FetchedPage { document, page })
    }
    // Its calls would be cited to the wrong record, and get that one's seniority.
    :whole(:found(_)) => :lacking(:unavailable("it sent some other page"))
    :whole(:missing) => :lacking(:missing)
    :whole(:unavailable(why)) => :lacking(:unavailable(why))
    :whole(:malformed) => :lacking(:unavailable("its answer was malformed"))
    :whole(:timed_out | :canceled) | :cut_short(_) => :lacking(interruption())
  }
}

// One slow answer is a gap, but a cancel or the caller's own deadline ends the whole lookup.
fn interruption() -> Cause {
  if tasks.is_canceled() { fail LookupError.canceled }
  :timed_out
}
