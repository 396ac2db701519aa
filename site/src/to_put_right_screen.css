.review { display: grid; overflow-wrap: anywhere; font-weight: 400 }
.row-link { font-weight: 600 }

/* This lies over the row's link, so that a phone number can be selected. */
.customer { position: relative; z-index: 1; display: grid; overflow-wrap: anywhere }
