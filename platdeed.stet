// Looks up a parcel's deeds and plats at a county recorder, and ranks their conflicting calls.

pub module

part calls, records, ranking, boundaries, corners, areas, gathering, hearing, lookup, site, printing

must only panic explicitly

import grants
import json { Json }
import tasks
import time
import unicode
import web
import ./requests { FetchedPage, Search }
