// Notices are bars in the page's flow, since a toast that stayed would cover buttons.
import ../state/notices { Notice }

pub view NoticeBars() {
  for notice in Notice.all {
    if not notices.showing.has(notice) { continue }
    <div id={notice.id} class="alert {notice.tone} notice" role="alert">
      <p>{notice.words}</p>
      <button class="small" on.click={notices.dismiss(notice)}>"Dismiss"</button>
    </div>
  }
}
