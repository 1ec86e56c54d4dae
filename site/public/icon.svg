<svg xmlns="http://www.w3.org/2000/svg" viewBox="0 0 32 32"><rect width="32" height="32" rx="6" fill="#17120f"/><path d="M4 9h6v6h6v6h12v7H4z" fill="#a2937f"/><circle cx="23" cy="15" r="5" fill="#f5c542"/></svg>
