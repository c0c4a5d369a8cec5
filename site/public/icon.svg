<svg xmlns="http://www.w3.org/2000/svg" viewBox="0 0 32 32"><path d="M5 15h22v14H5z" fill="#f7e3b5"/><path d="M0 16 8 4h16l8 12z" fill="#b4471f"/><path d="M13 19h6v10h-6z" fill="#1f6a72"/></svg>
