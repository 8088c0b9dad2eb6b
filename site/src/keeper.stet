// Keeps this tab's work in the browser.
import ./rules/work { Work }

// It's all under one key, so that it's replaced whole or not at all.
const work_key = "hagfish/work"

pub type Standing = kept | refused

pub var standing = Standing.kept

pub fn earlier_work() -> Text? { Storage.get(:local, work_key) }

pub fn keep(work: Work) {
  @standing = if Storage.set(:local, work_key, work.write()) { :kept } else { :refused }
}
