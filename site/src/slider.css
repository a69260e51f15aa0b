/* A finger that slides along it doesn't scroll, even if the page has been zoomed. */
input { touch-action: pan-y pinch-zoom }
