<svg xmlns="http://www.w3.org/2000/svg" viewBox="-16 -16 32 32"><circle r="16" fill="#12303f"/><path d="M0-14 3-3 14 0 3 3 0 14-3 3-14 0-3-3Z" fill="#d9ae55"/></svg>
