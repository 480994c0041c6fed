// The commands that make a station, and change its limits.
import ./link { ByteLimit, Link }
import ./report { Report }
import ./store { Store }

pub fn init(folder: Path, link: Link) -> Report {
  store.create(folder, link)
  Report {}
}

pub fn limits(take store: Store, size_limit: ByteLimit?, allowance: ByteLimit?) -> Report {
  edit link = store.station.link
  link.size_limit = size_limit else link.size_limit
  link.allowance = allowance else link.allowance
  store.commit()
  Report {}
}
