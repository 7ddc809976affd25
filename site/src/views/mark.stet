// Marks a row or a card that gives a trip which the student picked.
pub view Mark() { <span class="badge mark">"Your dates"</span> }
