div { display: contents }
