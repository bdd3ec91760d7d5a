<svg xmlns="http://www.w3.org/2000/svg" viewBox="0 0 32 32"><path d="M7 24h5v6H7zm13 0h5v6h-5z" fill="#222"/><rect x="4" y="3" width="24" height="23" rx="5" fill="#ffc21a"/><path d="M8 8h16v8H8zm0 11h4v3H8zm12 0h4v3h-4z" fill="#222"/></svg>
