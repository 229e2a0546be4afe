.title, .owner, small { overflow-wrap: anywhere }
.title { font-weight: 500 }
small { display: block }
