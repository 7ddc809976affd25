// The badge on a row or a card that gives a trip which the student picked.
pub view YourDates() { <span class="badge your-dates">"Your dates"</span> }
