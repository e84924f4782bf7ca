// Imports every public module, so that the claims about who may use the link cover them all.

import ./protocol
import ./simulator
import ./soundroute
import ./station
