.row-buttons { display: flex; justify-content: end }
