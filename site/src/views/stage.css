.holds-tool { cursor: crosshair }

/* With any other tool, a finger that slides over the glacier scrolls the page. */
.holds-water { cursor: grab; touch-action: none }
