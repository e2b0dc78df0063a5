// The line that says how many ways are listed, and whether there are others.
import ./listing { Listing }

pub fn line(listing: Listing) -> Text {
  claim result.ends_with(" listed. {outlook(listing)}")

  "{listing.ways().size.with_noun("way", "ways")} listed. {outlook(listing)}"
}

fn outlook(listing: Listing) -> Text {
  claim (result == "These are all.")
    == (listing.progress == :all_found and not listing.ways().is_empty())
  claim (result == "There are none.")
    == (listing.progress == :all_found and listing.ways().is_empty())
  claim result.starts_with("There are more than ") == (listing.progress == :more_found)

  match listing.progress {
    :searching => "Still searching…"
    :all_found => if listing.ways().is_empty() { "There are none." } else { "These are all." }
    :more_found => "There are more than {listing.limit}."
    :gave_up => "The search gave up, so there may be others."
    :stopped => "You stopped the search, so there may be others."
  }
}
