// Train loads, which are what the log records.
import ./quorum { SiteId }

// Two loads may have the same label. A load is known by the site where it was entered, and by its
// number, which counts from 0 among that site's loads.
pub data Load { origin: SiteId, number: Size, label: Text }
