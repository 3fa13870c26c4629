// Keeps the night in sight, however far the page had been scrolled. That takes three things:
// - Briefing is drawn afresh for each night, because of its key, and then calls `show_night`.
// - The banner calls `show_banner` as it appears.
// - A script in index.html forgets the scroll from before a reload. Otherwise Stet would go back to
//   it after these two have run.

pub fn show_night() { Window.scroll("html", 0, 0) }

// The focus alone would only bring the banner's button.
pub fn show_banner() { Window.scroll_into_view("ending") }
