// Looks up a parcel's deeds and plats at a county recorder, and ranks their conflicting calls.

pub module

part calls, records, ranking, boundaries, gathering, lookup

must only panic explicitly

import json { Json }
import tasks
import time
import unicode
import ./requests { FetchedPage }
