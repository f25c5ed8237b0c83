// Plans the labels for a site's cable runs, from the rack files of a campus.

import ./src/plan
