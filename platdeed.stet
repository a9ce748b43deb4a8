// Looks up a parcel's deeds and plats at a county recorder, and ranks their conflicting calls.

pub module

part calls
part tolerances
part records
part citations
part lines
part ranking
part boundaries
part corners
part giving
part areas
part walking
part measuring
part gathering
part hearing
part lookup
part site
part printing
part proofs/pages
part proofs/seniority
part proofs/tolerating
part proofs/giving

must only panic explicitly

import grants
import json { Json }
import tasks
import time
import unicode
import web
import ./requests { FetchedPage, Search }
