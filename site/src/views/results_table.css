.part { overflow-wrap: anywhere }
.part b, .part small { display: block }
.part b { color: var(--amber); font-weight: 600 }

/* A line breaks between readings, and not between a number and its unit. */
.part span { display: inline-block }
