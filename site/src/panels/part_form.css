h2, hgroup p { overflow-wrap: anywhere; }
.made { display: flex; flex-direction: row; flex-wrap: wrap; gap: 0.4rem 1.5rem; }
